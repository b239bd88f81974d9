// Failures that have already been put into words for the user. main gives each its exit code.

// An option, a file or a folder that the user has to put right.
pub data Unusable { message: Text }

// Tracks in which a frame would be late.
pub data Unschedulable { message: Text }
