# files: legacy/ghazal_store.py
