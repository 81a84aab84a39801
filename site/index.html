<!doctype html>
<html lang="en">
<head>
  <meta charset="utf-8">
  <meta name="viewport" content="width=device-width, initial-scale=1">
  <meta name="color-scheme" content="dark">
  <meta name="description" content="Spray glowing particles at a toy planet, and use the auroras to find the magnets buried inside it.">
  <title>Magnets in a Toy Planet</title>
  %SCRIPTS%
  %STYLES%
</head>
<body></body>
</html>
