<!doctype html>
<html lang="en">
<head>
  <meta charset="utf-8">
  <meta name="viewport" content="width=device-width, initial-scale=1">
  <title>A Slice of Forest</title>
  <meta name="description" content="A strip of airborne laser points, resolved into ground, single trees and stands.">
  %SCRIPTS%
  %STYLES%
</head>
<body></body>
</html>
