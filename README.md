# Who Took the Crown

An HTTP service that gives a drama club a fresh backstage mystery for each rehearsal week.
