# files: legacy/backorders.py
