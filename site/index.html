<!doctype html>
<html lang="en">
<head>
  <meta charset="utf-8">
  <meta name="viewport" content="width=device-width, initial-scale=1">
  <meta name="description" content="Drop a shell among hermit crabs, and read the chain of house swaps to learn what each one wants.">
  <title>One Empty Shell</title>
  %SCRIPTS%
  %STYLES%
</head>
<body></body>
</html>
