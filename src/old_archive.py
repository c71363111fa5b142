"""The Python side of old_archive.stet."""

import ghazal_store


def expand(file: str) -> str:
    # JSON can hold half of a surrogate pair, and returning that would be a panic in Stet. Encoding
    # refuses it, as it does in the old module's own command.
    return ghazal_store.expand(file).encode().decode()


def store(text: str, spellings: list[str]) -> str:
    return ghazal_store.store(text, spellings)
