# Transit Access Scenario Server
A timetable server where planners privately change bus and rail service, and then page through which
neighborhoods gain or lose access to jobs.
