<!doctype html>
<html lang="en">
<head>
  <meta charset="utf-8">
  <meta name="viewport" content="width=device-width, initial-scale=1">
  <title>Tower Antenna Space Planner</title>
  <meta name="description" content="Find room for new antennas on a crowded tower, with clear beams and within its wind load allowance.">
  %SCRIPTS%
  %STYLES%
</head>
<body></body>
</html>
