"""The Python side of plists.stet."""
import os
import plistlib
from dataclasses import dataclass
from xml.parsers import expat

from stet import Entry, Value, Version


class Entries(dict):
    """Records every entry that's read. A plain dict would silently keep just the last of a repeated key."""

    def __init__(self):
        super().__init__()
        self.in_order = []

    def __setitem__(self, key, value):
        self.in_order.append((key, value))


def read(folder, name):
    with open(os.path.join(folder, name), "rb") as file:
        contents = file.read()
        found = to_version(os.fstat(file.fileno()))

    root = plistlib.loads(contents, dict_type=Entries)
    if not contents.startswith(b"bplist00"):
        check_xml(contents)
    return to_value(root, levels=2), found


def version(folder, name):
    return to_version(os.stat(os.path.join(folder, name)))


def to_version(stat):
    """The time is needed too, since a new file may get the inode of one that was removed."""
    return Version(f"{stat.st_dev} {stat.st_ino} {stat.st_size} {stat.st_mtime_ns}")


TEXT_TAGS = {"key", "string", "integer", "real", "date", "data"}
VALUE_TAGS = {"dict", "array", "string", "integer", "real", "date", "data", "true", "false"}


@dataclass
class OpenElement:
    tag: str | None  # None stands for the file itself.
    child_count: int = 0

    def next_tags(self):
        """What may come next inside it, by the grammar of property lists."""
        match self.tag:
            case "dict":
                return VALUE_TAGS if self.child_count % 2 else {"key"}
            case "array":
                return VALUE_TAGS
            case "plist" if self.child_count == 0:
                return VALUE_TAGS
            case None:
                return VALUE_TAGS | {"plist"}
            case _:
                return set()


def check_xml(contents):
    """Refuses the XML that plistlib silently passes over. It would read `&minus;80` as 80, for one."""
    parser = expat.ParserCreate()
    path = [OpenElement(None)]

    def refuse(problem):
        raise ValueError(f"{problem} at line {parser.CurrentLineNumber}")

    def start(tag, _attributes):
        if tag not in path[-1].next_tags():
            refuse(f"unexpected <{tag}>")
        path[-1].child_count += 1
        path.append(OpenElement(tag))

    def end(tag):
        if path.pop().child_count % 2 and tag == "dict":
            refuse("a key has no value")

    def text(characters):
        if path[-1].tag not in TEXT_TAGS and not characters.isspace():
            refuse(f"unexpected text {characters.strip()!r}")

    parser.StartElementHandler = start
    parser.EndElementHandler = end
    parser.CharacterDataHandler = text
    parser.SkippedEntityHandler = lambda entity, _is_parameter: refuse(f"unknown entity &{entity};")
    parser.Parse(contents, True)


def to_xml(value):
    return plistlib.dumps(from_value(value), sort_keys=False)


def to_value(item, levels):
    """Stops after `levels`, since a binary property list can contain itself."""
    match item:
        case bool():  # This comes first, since a bool is also an int.
            return Value.other("a Boolean")
        case str():
            return Value.text(item)
        case int():
            return Value.integer(item) if -(2**63) <= item < 2**63 else Value.other("an integer beyond 64 bits")
        case float():
            return Value.real(item)
        case list() if levels > 0:
            return Value.array([to_value(each, levels - 1) for each in item])
        case dict() if levels > 0:
            return Value.dict([Entry(to_value(key, 0), to_value(each, levels - 1)) for key, each in item.in_order])
        case _:
            return Value.other(OTHER_KINDS[type(item).__name__])


OTHER_KINDS = {
    "list": "an array",
    "Entries": "a dictionary",
    "bytes": "data",
    "datetime": "a date",
    "UID": "a UID",
    "NoneType": "nothing",
}


def from_value(value):
    match value:
        case Value.text(item) | Value.integer(item) | Value.real(item):
            return item
        case Value.array(items):
            return [from_value(each) for each in items]
        case Value.dict(entries):
            return {from_value(entry.key): from_value(entry.value) for entry in entries}
        case _:
            raise TypeError(f"can't write {value}")
