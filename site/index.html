<!doctype html>
<html lang="en">
<head>
  <meta charset="utf-8">
  <meta name="viewport" content="width=device-width, initial-scale=1">
  <title>Why the App Grew</title>
  <meta name="description" content="Compare two builds of an app, and charge each extra byte to the change that brought it.">
  %SCRIPTS%
  %STYLES%
</head>
<body></body>
</html>
