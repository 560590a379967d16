# The old reader needs only the standard library.
# files: legacy/wage_scale.py
