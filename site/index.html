<!doctype html>
<html lang="en">
<head>
  <meta charset="utf-8">
  <meta name="viewport" content="width=device-width, initial-scale=1">
  <title>Hanging Flower Frame Loads</title>
  <meta name="description" content="Plan overhead wedding flowers, and see the load on each ceiling hook before and after the foam is soaked.">
  %SCRIPTS%
  %STYLES%
</head>
<body></body>
</html>
