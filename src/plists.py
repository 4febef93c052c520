"""The Python side of plists.stet."""
import os
import plistlib

from stet import Entry, Value


class Entries(dict):
    """Records every entry that's read. A plain dict would silently keep just the last of a repeated key."""

    def __init__(self):
        super().__init__()
        self.in_order = []

    def __setitem__(self, key, value):
        self.in_order.append((key, value))


def read(folder, name):
    dictionaries = []

    def new_dictionary():
        dictionaries.append(Entries())
        return dictionaries[-1]

    with open(os.path.join(folder, name), "rb") as file:
        root = plistlib.load(file, dict_type=new_dictionary)

    # Of several dictionaries at the top of a file, plistlib silently returns the last.
    if isinstance(root, dict) and root is not dictionaries[0]:
        return Value.other("several dictionaries")
    return to_value(root, levels=2)


def to_xml(value):
    return plistlib.dumps(from_value(value), sort_keys=False)


def to_value(item, levels):
    """Stops after `levels`, since a binary property list can contain itself."""
    match item:
        case bool():  # This comes first, since a bool is also an int.
            return Value.other("a Boolean")
        case str():
            return Value.text(item)
        case int():
            return Value.integer(item) if -(2**63) <= item < 2**63 else Value.other("an integer beyond 64 bits")
        case float():
            return Value.real(item)
        case list() if levels > 0:
            return Value.array([to_value(each, levels - 1) for each in item])
        case dict() if levels > 0:
            return Value.dict([Entry(to_value(key, 0), to_value(each, levels - 1)) for key, each in item.in_order])
        case _:
            return Value.other(OTHER_KINDS[type(item).__name__])


OTHER_KINDS = {
    "list": "an array",
    "Entries": "a dictionary",
    "bytes": "data",
    "datetime": "a date",
    "UID": "a UID",
    "NoneType": "nothing",
}


def from_value(value):
    match value:
        case Value.text(item) | Value.integer(item) | Value.real(item):
            return item
        case Value.array(items):
            return [from_value(each) for each in items]
        case Value.dict(entries):
            return {from_value(entry.key): from_value(entry.value) for entry in entries}
        case _:
            raise TypeError(f"can't write {value}")
