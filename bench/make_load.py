#!/usr/bin/env python3
"""Renders the four styles of DejaVu Serif as the fonts and rules that the program is timed on.

usage: make_load.py FOLDER_OF_TTF_FILES OUTPUT_FOLDER

It needs the FreeType library.
"""
import ctypes
import ctypes.util
import os
import struct
import sys
import unicodedata

STYLES = {"regular": "", "italic": "-Italic", "bold": "-Bold", "bold-italic": "-BoldItalic"}
EM, PIXELS_PER_EM, GLYPHS = 2048, 128, 3000
SAMPLES = "loďka lať Ťava loď¹ teď? šťastný Ľudovít veľký αβγδ Ώρα Журнал AVATAR†"

# FT_LOAD_NO_HINTING, FT_LOAD_RENDER, FT_LOAD_MONOCHROME and FT_LOAD_TARGET_MONO.
LOAD_FLAGS = 0x2 | 0x4 | 0x1000 | 0x20000

freetype = ctypes.CDLL(ctypes.util.find_library("freetype"))


def field(address, offset, layout):
    """Reads from one of FreeType's structs, as they're laid out on a 64-bit machine."""
    return struct.unpack(layout, ctypes.string_at(address + offset, struct.calcsize(layout)))


def is_wanted(char):
    """Leaves out marks, spaces and anything that has another spelling as a name."""
    return unicodedata.category(char)[0] in "LNPS" and unicodedata.normalize("NFC", char) == char


def write_font(path, ttf):
    library, face = ctypes.c_void_p(), ctypes.c_void_p()
    assert freetype.FT_Init_FreeType(ctypes.byref(library)) == 0
    assert freetype.FT_New_Face(library, ttf.encode(), ctypes.c_long(0), ctypes.byref(face)) == 0
    freetype.FT_Set_Pixel_Sizes(face, 0, PIXELS_PER_EM)
    codes = [code for code in range(0x20000) if is_wanted(chr(code))]
    codes = [code for code in codes if freetype.FT_Get_Char_Index(face, ctypes.c_ulong(code))]
    with open(path, "w", encoding="utf-8") as out:
        print(f"em {EM}\npixel {EM // PIXELS_PER_EM}", file=out)
        for code in codes[:GLYPHS]:
            assert freetype.FT_Load_Char(face, ctypes.c_ulong(code), LOAD_FLAGS) == 0
            (slot,) = field(face.value, 152, "P")
            width = round(field(slot, 112, "l")[0] / 65536 * EM / PIXELS_PER_EM)
            rows, columns, pitch, buffer = field(slot, 152, "IIiP")
            left, top = field(slot, 192, "ii")
            print(f"\nglyph {chr(code)} width {width} left {left} top {top}", file=out)
            for row in range(rows):
                bits = "".join(f"{byte:08b}" for byte in ctypes.string_at(buffer + row * pitch, pitch))
                print(bits[:columns].replace("0", ".").replace("1", "#"), file=out)


def write_rules(path):
    with open(path, "w", encoding="utf-8") as out:
        print("clearance 50", file=out)
        for pair in ["n n", "n o", "o o", "H H"]:
            print(f"reference {pair}", file=out)
        for i, first in enumerate("ďťľTVf"):
            for j, second in enumerate("?¹a.oá"):
                print(f"lock {first} {second} {(i * 53 + j * 31) % 240 - 120}", file=out)
        print(f"sample {SAMPLES}", file=out)


ttf_folder, output = sys.argv[1:]
os.makedirs(output, exist_ok=True)
for style, suffix in STYLES.items():
    write_font(f"{output}/{style}.font", f"{ttf_folder}/DejaVuSerif{suffix}.ttf")
write_rules(f"{output}/rules")
