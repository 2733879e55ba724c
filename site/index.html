<!doctype html>
<html lang="en">
<head>
  <meta charset="utf-8">
  <meta name="viewport" content="width=device-width, initial-scale=1">
  <meta name="description" content="Turn a drawing into a raised diagram with textures, braille keys and a legend.">
  <title>Diagram for Fingertips</title>
  %SCRIPTS%
  %STYLES%
</head>
<body></body>
</html>
