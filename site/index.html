<!doctype html>
<html lang="en-CA">
<head>
  <meta charset="utf-8">
  <meta name="viewport" content="width=device-width, initial-scale=1">
  <title>Carried in the Same Words</title>
  %SCRIPTS%
  %STYLES%
</head>
<body></body>
</html>
