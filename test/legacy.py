#!/usr/bin/env python3
"""Tests the older Python tools by themselves."""

import sys
import unittest
from fractions import Fraction
from pathlib import Path

sys.dont_write_bytecode = True
sys.path.insert(0, str(Path(__file__).resolve().parent.parent / "legacy"))

import wallcodes
from wallcodes import CodeError, Dimensions, Opening, Wall


class Lengths(unittest.TestCase):
    def test_every_sixteenth_reads_back(self):
        for sixteenths in range(16 * 12 * 20):
            length = Fraction(sixteenths, 16)
            self.assertEqual(wallcodes.read_length(wallcodes.write_length(length)), length)

    def test_other_spellings(self):
        for text in ["97-1/8", "8'1-1/8", "8'-1-2/16\""]:
            self.assertEqual(wallcodes.read_length(text), Fraction(777, 8))

    def test_bad_lengths(self):
        for text in ["", '"', "8'\"", "8'-", "-3", "3-", "1.5", "1/3", "1/32", "11/2", "3'12"]:
            with self.subTest(text), self.assertRaises(CodeError):
                wallcodes.read_length(text)

    def test_the_writer_never_rounds(self):
        with self.assertRaises(CodeError):
            wallcodes.write_length(Fraction(1, 32))


class Codes(unittest.TestCase):
    def test_writing(self):
        wall = Wall("North", 192, Fraction(777, 8), [Opening("W", 38, 48, {"R": 6, "S": 36})])
        self.assertEqual(wallcodes.write_code(wall), "North: 16'x8'1-1/8\" | W3'2\"x4' S3' R6\"")

    def test_a_chain_is_read_from_either_end(self):
        expected = [Dimensions("D", 24, 62, 0, 82), Dimensions("W", 110, 146, 34, 82)]
        for door, window in [("L24", ""), ("", "R46"), ("R130", "L110")]:
            code = f"North: 16'x8' | D38x82 {door} | W36x48 S34 P4' {window}"
            self.assertEqual(wallcodes.read_dimensions(code), expected)

    def test_a_center_is_written_between_l_and_p(self):
        opening = Opening("W", 4, 5, {"R": 1, "P": 2, "C": 60, "L": 3, "S": 6})
        code = wallcodes.write_code(Wall("A", 96, 96, [opening]))
        self.assertEqual(code, """A: 8'x8' | W4"x5" S6" L3" C5' P2" R1\"""")

    def test_a_chain_is_read_from_any_center(self):
        expected = [Dimensions("D", 24, 62, 0, 82), Dimensions("W", 110, 146, 34, 82)]
        for door, window in [("C43", ""), ("", "C128"), ("C43 L24", "R46 C128")]:
            code = f"North: 16'x8' | D38x82 {door} | W36x48 S34 P4' {window}"
            self.assertEqual(wallcodes.read_dimensions(code), expected)

    def test_the_reader_never_rounds_half_a_width(self):
        (door,) = wallcodes.read_dimensions("A: 8'x8' | D30-1/16x80 C48")
        self.assertEqual((door.left, door.right), (33 - Fraction(1, 32), 63 + Fraction(1, 32)))

    def test_bad_centers(self):
        for measurements in ["C", "Cx", "C43 C43", "C43 L25", "C43 R131"]:
            with self.subTest(measurements), self.assertRaises(CodeError):
                wallcodes.read_dimensions(f"North: 16'x8' | D38x82 {measurements}")

    def test_bad_codes(self):
        for opening in ["", "D38x82", "D38x82 P2 L2", "D38x82 L24 R24", "W3x4 L9", "D3x4 L1 L1"]:
            with self.subTest(opening), self.assertRaises(CodeError):
                wallcodes.read_dimensions(f"North: 16'x8' | {opening}")


unittest.main()
