# Teacher Across Rotating Timetables

An HTTP service that books a traveling substitute at schools with different rotating day cycles.
