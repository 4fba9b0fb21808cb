<!doctype html>
<html lang="en">
<head>
  <meta charset="utf-8">
  <meta name="viewport" content="width=device-width, initial-scale=1">
  <meta name="description" content="Try housing layouts: cut a site into roads, parks and plots, and check their access and size.">
  <title>Dividing Land Into Plots</title>
  %SCRIPTS%
  %STYLES%
</head>
<body></body>
</html>
