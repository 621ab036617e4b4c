<!doctype html>
<html lang="en">
<head>
  <meta charset="utf-8">
  <meta name="viewport" content="width=device-width, initial-scale=1">
  <title>Planting by the Waterline</title>
  <meta name="description" content="An adaptive drill in placing wetland plants by reading a season of water levels.">
  %SCRIPTS%
  %STYLES%
</head>
<body></body>
</html>
