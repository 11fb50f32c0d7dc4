# files: legacy/bike_fit.py
