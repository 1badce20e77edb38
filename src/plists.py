"""The Python side of plists.stet, whose port is `parse` and `write`.

plistlib does the work, but left to itself it passes over some damage and alters some values. The parts below
prevent that: one each for reading binary, reading XML, the limits and writing.
"""
import io
import plistlib
import re
import struct
import sys
from dataclasses import dataclass
from datetime import datetime, timedelta
from xml.parsers import expat

from stet import Document, Format, Refusal, Value

EPOCH = datetime(2001, 1, 1)
REAL_MARKER, DATE_MARKER = b"\x23", b"\x33"


# ---- The port ----


def parse(contents):
    """To accept another format or encoding, also have may_be_list in plists.stet let it through."""
    try:
        if contents.startswith(b"bplist00"):
            format, root = Format.binary, read_binary(contents)
        elif plistlib._is_fmt_xml(contents):
            format, root = Format.xml, read_xml(contents)
        else:
            raise plistlib.InvalidFileException
        check_values(root, VALUE_SIZE * (len(contents) + MAX_REPEATED_VALUES))
        return Document(format, to_value(root))
    except Refusal:
        raise
    except RecursionError:  # A binary file can be too deep for plistlib to read, and so to be measured.
        raise Refusal.too_deep() from None
    except Exception as error:  # plistlib raises many kinds of exception for damaged input.
        raise Refusal.other(str(error) or type(error).__name__) from None


def write(document):
    output = io.BytesIO()
    try:
        root = from_value(document.root, document.format)
        if document.format == Format.binary:
            BinaryWriter(output, sort_keys=False, skipkeys=False).write(root)
        else:
            plistlib.dump(root, output, sort_keys=False)
    except RecursionError:
        raise Refusal.too_deep() from None
    except (OverflowError, TypeError, ValueError) as error:
        raise Refusal.other(f"the format can't hold one of its values: {error}") from None
    return output.getvalue()


# ---- Values, in either format ----


@dataclass
class RawFloat:
    """A real or a date, as a binary file stores it.

    Left to itself, plistlib rounds dates to microseconds, can't read Apple's "distant past", and
    writes -0.0 as 0.0 if a file has both. The parsers and the writer prevent that.
    """

    marker: bytes
    bits: int


class UniqueKeys(dict):
    """Left to itself, plistlib keeps only the last value of a key that's repeated."""

    def __setitem__(self, key, value):
        if key in self:
            raise ValueError(f"the key {key!r} is in one dictionary twice")
        super().__setitem__(key, value)


def bits_of(number):
    return struct.unpack(">Q", struct.pack(">d", number))[0]


def float_of(bits):
    return struct.unpack(">d", struct.pack(">Q", bits))[0]


def to_value(item):
    match item:
        case str():
            return Value.string(item)
        case bool():  # This has to come before int, since Python's True is also an int.
            return Value.boolean(item)
        case int():
            return Value.integer(item)
        case dict():
            return Value.dictionary({key: to_value(child) for key, child in item.items()})
        case list():
            return Value.array([to_value(child) for child in item])
        case RawFloat(marker, bits):
            return Value.real(bits) if marker == REAL_MARKER else Value.date(bits)
        case float():
            return Value.real(bits_of(item))
        case bytes():
            return Value.bytes(item)
        case plistlib.UID():
            return Value.uid(item.data)
        case None:
            return Value.null
    raise TypeError(f"plistlib returned a {type(item).__name__}")


# ---- Reading binary ----

# The end of a binary file: the size of an offset, the count of offsets, and where their table begins.
TRAILER = struct.Struct(">6xBxQ8xQ")


def read_binary(contents):
    check_trailer(contents)
    return BinaryParser(len(contents)).parse(io.BytesIO(contents))


def check_trailer(contents):
    """plistlib trusts the last bytes, though they may be the trailer of an embedded or a joined list.

    That one counts from its own start, so its table seems to end early, with more than padding after it.
    """
    trailer_at = len(contents) - TRAILER.size
    if trailer_at > 0:
        offset_size, offset_count, table_at = TRAILER.unpack_from(contents, trailer_at)
        table_end = table_at + offset_size * offset_count
        if table_end <= trailer_at and not any(contents[table_end:trailer_at]):
            return
    raise ValueError("it's cut short, or has something joined to its end")


class BinaryParser(plistlib._BinaryPlistParser):
    """Also refuses objects that overlap or are oversized, which take more memory than the file has bytes."""

    def __init__(self, byte_count):
        super().__init__(dict_type=UniqueKeys)
        self.bytes_left = byte_count

    def _get_size(self, token):
        size = super()._get_size(token)
        self.bytes_left -= size
        if self.bytes_left < 0:
            raise ValueError("its objects overlap")
        return size

    def _read_object(self, ref):
        self._fp.seek(self._object_offsets[ref])
        marker = self._fp.read(1)
        if marker in (REAL_MARKER, DATE_MARKER):
            return RawFloat(marker, *struct.unpack(">Q", self._fp.read(8)))
        if b"\x15" <= marker <= b"\x1f":
            raise ValueError("an integer has over 16 bytes")
        return super()._read_object(ref)


# ---- Reading XML ----

# Each XML element, and the text in it that XmlParser either reads in full or refuses.
XML_TEXT = {
    **dict.fromkeys(["plist", "dict", "array", "true", "false"], re.compile(r"\s*")),
    **dict.fromkeys(["key", "string", "integer", "real", "date"], re.compile(r".*", re.DOTALL)),
    "data": re.compile(r"[A-Za-z0-9+/\s]*+[=\s]*"),
}


def read_xml(contents):
    """Takes two passes, since plistlib's parser builds the values but keeps no track of what it skips.

    XmlParser has to go first. It refuses any entity that the file declares, which check_xml would expand,
    perhaps to gigabytes. And where both would refuse a file, it's XmlParser's message that the user gets.
    """
    root = XmlParser(dict_type=UniqueKeys).parse(contents)
    check_xml(contents)
    return root


class XmlParser(plistlib._PlistParser):
    def parse(self, contents):
        """plistlib gives expat 2 KB at a time, and expat scans an unfinished tag or comment again each time."""
        self.parser = expat.ParserCreate()
        self.parser.StartElementHandler = self.handle_begin_element
        self.parser.EndElementHandler = self.handle_end_element
        self.parser.CharacterDataHandler = self.handle_data
        self.parser.EntityDeclHandler = self.handle_entity_decl
        try:
            self.parser.Parse(contents, True)
        except IndexError:  # plistlib takes it that a key is always inside something.
            raise ValueError(f"unexpected element at line {self.parser.CurrentLineNumber}") from None
        return self.root

    def read_text(self, noun, convert, shows_text=True):
        """Left to itself, plistlib fails on bad text with whatever Python raises, and doesn't say where."""
        text = self.get_data()
        try:
            return convert(text)
        except (TypeError, ValueError):
            shown = f": {text!r}" if shows_text else ""
            raise ValueError(f"{noun} can't be read at line {self.parser.CurrentLineNumber}{shown}") from None

    def end_date(self):
        self.add_object(self.read_text("a date", date_of))

    def end_integer(self):
        self.add_object(self.read_text("an integer", integer_of))

    def end_real(self):
        self.add_object(self.read_text("a real", float))

    def end_data(self):
        self.add_object(self.read_text("data", plistlib._decode_base64, shows_text=False))


def date_of(text):
    if not plistlib._dateParser.fullmatch(text.rstrip()):
        raise ValueError
    if text.startswith("0000"):  # Python has no year 0, but the calendar repeats after 400 years.
        since_epoch = plistlib._date_from_string("0400" + text[4:]) - EPOCH.replace(year=EPOCH.year + 400)
    else:
        since_epoch = plistlib._date_from_string(text) - EPOCH
    return RawFloat(DATE_MARKER, bits_of(since_epoch.total_seconds()))


def integer_of(text):
    return int(text, 16 if text.startswith(("0x", "0X")) else 10)


@dataclass
class OpenElement:
    name: str
    texts: list
    child_count: int = 0


def check_xml(contents):
    """plistlib skips whatever it doesn't expect, and a rewrite would then lose it."""
    open_elements = [OpenElement("", [])]  # The first stands for the whole file.

    def start(name, _attributes):
        parent = open_elements[-1]
        if name not in XML_TEXT or parent.name not in ("", "plist", "dict", "array"):
            raise ValueError(f"unexpected element <{name}>")
        if (name == "plist") != (parent.name == ""):
            raise ValueError("<plist> has to be the outermost element")
        if (name == "key") != (parent.name == "dict" and parent.child_count % 2 == 0):
            raise ValueError("each key needs one value")
        parent.child_count += 1
        open_elements.append(OpenElement(name, []))

    def end(name):
        element = open_elements.pop()
        if name == "plist" and element.child_count != 1:
            raise ValueError("<plist> has to hold one value")
        if name == "dict" and element.child_count % 2 != 0:
            raise ValueError("each key needs one value")
        if not XML_TEXT[name].fullmatch("".join(element.texts)):
            raise ValueError(f"unexpected text in the <{name}> that ends at line {parser.CurrentLineNumber}")

    def refuse_entity(name, _is_parameter):
        raise ValueError(f"unknown entity &{name};")

    parser = expat.ParserCreate()
    parser.buffer_text = True
    parser.StartElementHandler = start
    parser.EndElementHandler = end
    parser.CharacterDataHandler = lambda text: open_elements[-1].texts.append(text)
    parser.SkippedEntityHandler = refuse_entity
    parser.Parse(contents, True)


# ---- The limits, in either format ----

# These are explained in plists.stet.
VALUE_SIZE = 100
MAX_REPEATED_VALUES = 1_000_000

# Deeper values can't cross between Python and Stet.
MAX_LEVELS = 256
sys.setrecursionlimit(8 * MAX_LEVELS)  # Reading a binary file takes several calls for each level.


def check_values(root, max_size):
    """Looks at a shared array or dictionary just once, so a refusal never waits for it to expand."""
    measured = {}

    def measure(item, level):
        """Returns the item's size, and how many levels it has."""
        if isinstance(item, (str, bytes)):
            return VALUE_SIZE + len(item), 1
        if isinstance(item, int) and not -(1 << 63) <= item < 1 << 64:
            raise ValueError("an integer doesn't fit in 64 bits")
        if not isinstance(item, (dict, list)):
            return VALUE_SIZE, 1

        if id(item) not in measured:
            measured[id(item)] = None
            measured[id(item)] = measure_container(item, level)
        if measured[id(item)] is None:  # It's inside itself.
            raise Refusal.too_deep()
        return measured[id(item)]

    def measure_container(item, level):
        keys, children = (item, item.values()) if isinstance(item, dict) else ((), item)
        if level > MAX_LEVELS:
            raise Refusal.too_deep()
        if not all(isinstance(key, str) for key in keys):
            raise ValueError("a key isn't a string")

        size, levels = VALUE_SIZE + sum(map(len, keys)), 1
        for child in children:
            child_size, child_levels = measure(child, level + 1)
            size, levels = size + child_size, max(levels, child_levels + 1)
        return size, levels

    size, levels = measure(root, 1)
    if levels > MAX_LEVELS:
        raise Refusal.too_deep()
    if size > max_size:
        raise Refusal.too_large()


# ---- Writing ----


def from_value(value, format):
    match value:
        case Value.boolean(item) | Value.integer(item) | Value.string(item) | Value.bytes(item):
            return item
        case Value.dictionary(entries):
            return {key: from_value(child, format) for key, child in entries.items()}
        case Value.array(items):
            return [from_value(child, format) for child in items]
        case Value.real(bits):
            return float_of(bits) if format == Format.xml else RawFloat(REAL_MARKER, bits)
        case Value.date(bits) if format == Format.xml:
            return EPOCH + timedelta(seconds=float_of(bits))
        case Value.date(bits):
            return RawFloat(DATE_MARKER, bits)
        case Value.uid(number):
            return plistlib.UID(number)
        case Value.null:
            return None
    raise AssertionError(f"{value.name} can't be written")


class BinaryWriter(plistlib._BinaryPlistWriter):
    def _write_object(self, item):
        if not isinstance(item, RawFloat):
            return super()._write_object(item)
        self._object_offsets[self._getrefnum(item)] = self._fp.tell()
        self._fp.write(item.marker + struct.pack(">Q", item.bits))
