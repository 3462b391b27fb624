<!doctype html>
<html lang="en">
<head>
  <meta charset="utf-8">
  <meta name="viewport" content="width=device-width, initial-scale=1">
  <title>Water Polo Lineup Splits</title>
  <meta name="description" content="Shots and possessions of an invented water polo season, split by who was in the water.">
  %SCRIPTS%
  %STYLES%
</head>
<body></body>
</html>
