<!doctype html>
<html lang="en">
<head>
  <meta charset="utf-8">
  <meta name="viewport" content="width=device-width, initial-scale=1">
  <title>Retake: from a file listing to rerender jobs</title>
  <meta name="description" content="Paste a listing of rendered frames and a shot list, and get the jobs that put them right.">
  %SCRIPTS%
  %STYLES%
</head>
<body></body>
</html>
