# files: legacy/wallcodes.py
