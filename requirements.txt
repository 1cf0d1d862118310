# The feature server uses only the standard library.
# files: legacy/feature_server.py
