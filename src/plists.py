"""The Python side of plists.stet."""
import io
import plistlib
import re
import struct
import sys
from dataclasses import dataclass
from datetime import datetime, timedelta
from xml.parsers import expat

from stet import Document, Format, Refusal, Value

EPOCH = datetime(2001, 1, 1)
REAL_MARKER, DATE_MARKER = b"\x23", b"\x33"

# Each XML element, and the text in it that plistlib either reads in full or refuses.
XML_TEXT = {
    **dict.fromkeys(["plist", "dict", "array", "true", "false"], re.compile(r"\s*")),
    **dict.fromkeys(["key", "string", "integer", "real"], re.compile(r".*", re.DOTALL)),
    "data": re.compile(r"[A-Za-z0-9+/\s]*+[=\s]*"),
    "date": re.compile(r"[^Z]*Z\s*"),
}

# A binary file can refer to one array many times, so a few hundred bytes can stand for billions of
# values. Without such sharing, a file has fewer values than bytes.
MAX_REPEATED_VALUES = 1_000_000

# Deeper values can't cross between Python and Stet.
MAX_LEVELS = 256
sys.setrecursionlimit(8 * MAX_LEVELS)  # Reading a binary file takes several calls for each level.


@dataclass
class RawFloat:
    """A real or a date, as a binary file stores it.

    Left to itself, plistlib rounds dates to microseconds, can't read Apple's "distant past", and
    writes -0.0 as 0.0 if a file has both. The two classes below prevent that.
    """

    marker: bytes
    bits: int


class UniqueKeys(dict):
    """Left to itself, plistlib keeps only the last value of a key that's repeated."""

    def __setitem__(self, key, value):
        if key in self:
            raise ValueError(f"the key {key!r} is in one dictionary twice")
        super().__setitem__(key, value)


class BinaryParser(plistlib._BinaryPlistParser):
    def _read_object(self, ref):
        self._fp.seek(self._object_offsets[ref])
        marker = self._fp.read(1)
        if marker in (REAL_MARKER, DATE_MARKER):
            return RawFloat(marker, *struct.unpack(">Q", self._fp.read(8)))
        return super()._read_object(ref)


class BinaryWriter(plistlib._BinaryPlistWriter):
    def _write_object(self, item):
        if not isinstance(item, RawFloat):
            return super()._write_object(item)
        self._object_offsets[self._getrefnum(item)] = self._fp.tell()
        self._fp.write(item.marker + struct.pack(">Q", item.bits))


def bits_of(number):
    return struct.unpack(">Q", struct.pack(">d", number))[0]


def float_of(bits):
    return struct.unpack(">d", struct.pack(">Q", bits))[0]


@dataclass
class OpenElement:
    name: str
    texts: list
    child_count: int = 0


def check_xml(contents):
    """plistlib skips whatever it doesn't expect, and a rewrite would then lose it."""
    open_elements = [OpenElement("", [])]  # The first stands for the whole file.

    def start(name, _attributes):
        parent = open_elements[-1]
        if name not in XML_TEXT or parent.name not in ("", "plist", "dict", "array"):
            raise ValueError(f"unexpected element <{name}>")
        if (name == "plist") != (parent.name == ""):
            raise ValueError("<plist> has to be the outermost element")
        if (name == "key") != (parent.name == "dict" and parent.child_count % 2 == 0):
            raise ValueError("each key needs one value")
        parent.child_count += 1
        open_elements.append(OpenElement(name, []))

    def end(name):
        element = open_elements.pop()
        if name == "plist" and element.child_count != 1:
            raise ValueError("<plist> has to hold one value")
        if name == "dict" and element.child_count % 2 != 0:
            raise ValueError("each key needs one value")
        if not XML_TEXT[name].fullmatch("".join(element.texts)):
            raise ValueError(f"unexpected text in the <{name}> that ends at line {parser.CurrentLineNumber}")

    def refuse_entity(name, _is_parameter):
        raise ValueError(f"unknown entity &{name};")

    parser = expat.ParserCreate()
    parser.buffer_text = True
    parser.StartElementHandler = start
    parser.EndElementHandler = end
    parser.CharacterDataHandler = lambda text: open_elements[-1].texts.append(text)
    parser.SkippedEntityHandler = refuse_entity
    parser.Parse(contents, True)


def to_value(root, max_values):
    value_count = 0

    def convert(item, level):
        nonlocal value_count
        value_count += 1
        if level > MAX_LEVELS:
            raise RecursionError
        if value_count > max_values:
            raise ValueError("its shared references expand to too many values")

        match item:
            case str():
                return Value.string(item)
            case bool():  # This has to come before int, since Python's True is also an int.
                return Value.boolean(item)
            case int() if -(1 << 63) <= item < 1 << 64:
                return Value.integer(item)
            case int():
                raise ValueError("an integer doesn't fit in 64 bits")
            case dict() if all(isinstance(key, str) for key in item):
                return Value.dictionary({key: convert(child, level + 1) for key, child in item.items()})
            case dict():
                raise ValueError("a key isn't a string")
            case list():
                return Value.array([convert(child, level + 1) for child in item])
            case RawFloat(marker, bits):
                return Value.real(bits) if marker == REAL_MARKER else Value.date(bits)
            case float():
                return Value.real(bits_of(item))
            case datetime():
                return Value.date(bits_of((item - EPOCH).total_seconds()))
            case bytes():
                return Value.bytes(item)
            case plistlib.UID():
                return Value.uid(item.data)
            case None:
                return Value.null
        raise TypeError(f"plistlib returned a {type(item).__name__}")

    return convert(root, 1)


def from_value(value, format):
    match value:
        case Value.boolean(item) | Value.integer(item) | Value.string(item) | Value.bytes(item):
            return item
        case Value.dictionary(entries):
            return {key: from_value(child, format) for key, child in entries.items()}
        case Value.array(items):
            return [from_value(child, format) for child in items]
        case Value.real(bits):
            return float_of(bits) if format == Format.xml else RawFloat(REAL_MARKER, bits)
        case Value.date(bits) if format == Format.xml:
            return EPOCH + timedelta(seconds=float_of(bits))
        case Value.date(bits):
            return RawFloat(DATE_MARKER, bits)
        case Value.uid(number):
            return plistlib.UID(number)
        case Value.null:
            return None
    raise AssertionError(f"{value.name} can't be written")


def parse(contents):
    try:
        if contents.startswith(b"bplist00"):
            format, root = Format.binary, BinaryParser(dict_type=UniqueKeys).parse(io.BytesIO(contents))
        else:
            format, root = Format.xml, plistlib.loads(contents, dict_type=UniqueKeys)
            check_xml(contents)
        return Document(format, to_value(root, len(contents) + MAX_REPEATED_VALUES))
    except RecursionError:
        raise Refusal("it's nested too deeply") from None
    except Exception as error:  # plistlib raises many kinds of exception for damaged input.
        raise Refusal(str(error) or type(error).__name__) from None


def write(document):
    output = io.BytesIO()
    try:
        root = from_value(document.root, document.format)
        if document.format == Format.binary:
            BinaryWriter(output, sort_keys=False, skipkeys=False).write(root)
        else:
            plistlib.dump(root, output, sort_keys=False)
    except RecursionError:
        raise Refusal("it's nested too deeply") from None
    except (OverflowError, TypeError, ValueError) as error:
        raise Refusal(f"the format can't hold one of its values: {error}") from None
    return output.getvalue()
