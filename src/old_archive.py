"""The Python side of old_archive.stet."""

import ghazal_store


def expand(file: str) -> str:
    return ghazal_store.expand(file)


def store(text: str, spellings: list[str]) -> str:
    return ghazal_store.store(text, spellings)
