# Translation Pace Checkpoints

An HTTP service that turns a translation job's deadline into daily word targets.
