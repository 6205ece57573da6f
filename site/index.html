<!doctype html>
<html lang="en">
<head>
  <meta charset="utf-8">
  <meta name="viewport" content="width=device-width, initial-scale=1">
  <meta name="description" content="Find the version of each lesson that an outback pupil can really receive, by download, radio or mail plane.">
  <link rel="icon" href="/icon.svg">
  <title>Lessons That Reach the Station</title>
  %SCRIPTS%
  %STYLES%
</head>
<body></body>
</html>
