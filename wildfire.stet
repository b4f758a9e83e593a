// A grass and brush fire for a tabletop exercise.
