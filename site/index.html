<!doctype html>
<html lang="en">
<head>
  <meta charset="utf-8">
  <meta name="viewport" content="width=device-width, initial-scale=1">
  <title>Appearances</title>
  <meta name="description" content="Turns a video hearing’s join and leave log into a draft appearance sheet for each case.">
  %SCRIPTS%
  %STYLES%
</head>
<body></body>
</html>
