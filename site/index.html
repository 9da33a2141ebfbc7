<!doctype html>
<html lang="en">
<head>
  <meta charset="utf-8">
  <meta name="viewport" content="width=device-width, initial-scale=1">
  <title>Lullaby for a Litter</title>
  <meta name="description" content="Hum six small creatures to sleep with a tune that they gradually learn.">
  <link rel="icon" href="/moon.svg">
  %SCRIPTS%
  %STYLES%
</head>
<body></body>
</html>
