<!doctype html>
<html lang="en">
<head>
  <meta charset="utf-8">
  <meta name="viewport" content="width=device-width, initial-scale=1">
  <meta name="description" content="A circus game for a ringmaster and a painter. Three patterns are always enough, so how can clever scheduling force seven?">
  <title>Dapples for the Parade</title>
  %SCRIPTS%
  %STYLES%
</head>
<body></body>
</html>
