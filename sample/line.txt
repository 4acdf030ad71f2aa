LOGIN token-of-planner-ann
CREATE detour
LOAD detour
STOP mill 60
STOP park 60
STOP clinic 60
STOP square 60
SERVICE 7 in EVERY 1800 UNTIL 07:30 mill@07:00 park@07:05 square@07:12
END
EDIT detour LINE 7 mill square VIA 360 clinic 420
EDIT detour LINE 7 mill square EVERY 900
LIST detour TRIP 7
DROP detour
