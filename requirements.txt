# files: legacy/antenna_pattern.py
