LOGIN token-of-planner-ann
CREATE town
LOAD town
# Line 1 takes north to the center. South has no service.
NEIGHBORHOOD center 100 9000
NEIGHBORHOOD north 2000 10
NEIGHBORHOOD south 3000 20
STOP n 60
STOP s 60
STOP c 60
WALK north n 120
WALK south s 300
WALK c center 60
SERVICE 1 in EVERY 600 UNTIL 09:00 n@07:05 c@07:25
END
COMMIT town 0

CREATE plan
EDIT plan REMOVE TRIP 1
EDIT plan SERVICE 1 in EVERY 1200 UNTIL 09:00 s@07:05 c@07:25
COMPARE plan FROM 07:00 TO 07:20 EVERY 600 WITHIN 1800 RIDES 2
NEXT 1 10
EXAMPLES 1 north
COMMIT plan 1
