<!doctype html>
<html lang="en">
<head>
  <meta charset="utf-8">
  <meta name="viewport" content="width=device-width, initial-scale=1">
  <title>Keep or Cull Seedlings</title>
  <link rel="icon" href="data:image/svg+xml,%3Csvg xmlns='http://www.w3.org/2000/svg' viewBox='0 0 20 20'%3E%3Ctext y='16'%3E🍓%3C/text%3E%3C/svg%3E">
  %SCRIPTS%
  %STYLES%
</head>
<body></body>
</html>
