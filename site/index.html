<!doctype html>
<html lang="en">
<head>
  <meta charset="utf-8">
  <meta name="viewport" content="width=device-width, initial-scale=1">
  <meta name="description" content="Plan the pages of five town editions, and see which can be printed in common.">
  <title>Common Pages</title>
  %SCRIPTS%
  %STYLES%
</head>
<body></body>
</html>
