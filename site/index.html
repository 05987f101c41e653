<!doctype html>
<html lang="en">
<head>
  <meta charset="utf-8">
  <meta name="viewport" content="width=device-width, initial-scale=1">
  <title>Banana Ribbon Count</title>
  <meta name="description" content="A packing shed tally that counts bunches by their ribbons, and shows which fields still hide overdue fruit.">
  <link rel="icon" href="/icon.svg">
  %SCRIPTS%
  %STYLES%
</head>
<body></body>
</html>
