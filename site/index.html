<!doctype html>
<html lang="en">
<head>
  <meta charset="utf-8">
  <meta name="viewport" content="width=device-width, initial-scale=1">
  <title>Cracking the Weekly Chart</title>
  <meta name="description" content="Run a tiny record label, and work out a music chart's secret formula from nothing but its weekly positions.">
  <link rel="icon" href="/icon.svg">
  %SCRIPTS%
  %STYLES%
</head>
<body></body>
</html>
