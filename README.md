# Legacy Feature Server Bridge

Builds a training file by joining labeled events to the feature values that were known at the time.
