<!doctype html>
<html lang="en">
<head>
  <meta charset="utf-8">
  <meta name="viewport" content="width=device-width, initial-scale=1">
  <meta name="description" content="A logic puzzle: find the nuts in a slab of baklava from where its syrup ends up.">
  <meta name="theme-color" content="#0b2a30">
  <link rel="icon" href="/drop.svg">
  <title>Syrup Through the Layers</title>
  %SCRIPTS%
  %STYLES%
</head>
<body></body>
</html>
