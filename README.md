# gittins

A preemptive scheduler that learns how long each kind of task tends to run, and uses Gittins
indexes to favor the tasks that are most likely to finish soon.
