# The first two agree with help.txt, and the others don't.
harbor dock -vf Ada 'Mary Rose' pier-4
harbor move --sp 20 Ada -- -3 7
harbor buoy set north --moored --drifting
harbor --ver
