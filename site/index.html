<!doctype html>
<html lang="en">
<head>
  <meta charset="utf-8">
  <meta name="viewport" content="width=device-width, initial-scale=1">
  <title>Dirt Along the Road</title>
  <meta name="description" content="See which cuttings feed which embankments along a new road, and how much fill has to be bought.">
  %SCRIPTS%
  %STYLES%
</head>
<body></body>
</html>
