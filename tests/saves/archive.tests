// Saves that releases really wrote, oldest first. Each is named for its format, as formats.stet
// lists them. Never regenerate one, and add one for each new format.
//
// A monitor's settings were `with_fractions` unless its comment says otherwise, less any that its
// release didn't have.

import codec

fn from_hex(hex: Str) -> List<u8> { codec.from_hex(hex) else panic("it isn't hex") }

// Its settings were `required_only`, but for a reference pressure of 10. It had seen flows of 38,
// 42, 20, 20, 20 and 20.
pub const first_format_no_osmotic = from_hex(
  "851d05431e7e43ba75819ce2000000000000e83f01848f2bf035903814880303050683f63b8ab7d1c802e2000000"
    + "000000444002830f752d8525a6e2000000000000f03fe20000000000000000e20000000000002440"
)

// Its settings were `with_long_baseline`. It had learned 40, and seen two flows of 28.
pub const first_format_requested = from_hex(
  "851d05431e7e43ba75819ce2cdccccccccccec3f01848f2bf0359038148802021830183083f63b8ab7d1c804e200"
    + "0000000000444004830f752d8525a6e2000000000000f03fe20000000000000040e20000000000002440"
)

// Its settings were `with_long_baseline`. It had learned 40, and seen one flow of 28.
pub const checksum_format_one_low = from_hex(
  "534b46327d00000000000000861d05431e7e43ba75819c17f7e2cdccccccccccec3f00848f2bf035903814880102"
    + "00183083f63b8ab7d1c804e20000000000004440048498480f752d8525a6e20000000000001440e2000000000000"
    + "f03fe20000000000000040e20000000000002440e200000000000024404405614f"
)

// It had learned 40.
pub const checksum_format_learned_40 = from_hex(
  "534b46327d00000000000000861d05431e7e43ba75819c17f7e2cdccccccccccec3f00848f2bf035903814880002"
    + "00183083f63b8ab7d1c802e20000000000004440028498480f752d8525a6e20000000000001440e2000000000000"
    + "f03fe20000000000000040e20000000000002440e20000000000002440e81218f6"
)

// It had learned 40, been cleaned, and seen one flow of 34.
pub const checksum_format_half_learned = from_hex(
  "534b46327d00000000000000861d05431e7e43ba75819c17f7e2cdccccccccccec3f00848f2bf035903814880002"
    + "00183083f63b8ab7d1c802e20000000000004140018498480f752d8525a6e20000000000001440e2000000000000"
    + "f03fe20000000000000040e20000000000002440e200000000000024402c5c1dea"
)

// It had learned 40, been cleaned to 34, and seen three flows of 34.
pub const checksum_format_cleaned_to_34 = from_hex(
  "534b46327d00000000000000861d05431e7e43ba75819c17f7e2cdccccccccccec3f00848f2bf035903814880002"
    + "00183083f63b8ab7d1c802e20000000000004140028498480f752d8525a6e20000000000001440e2000000000000"
    + "f03fe20000000000000040e20000000000002440e200000000000024401c89198c"
)

// It had learned 40, been cleaned to 30, seen three flows of 30, been cleaned, and seen one more.
pub const reports_format_second_try = from_hex(
  "534b4632df000000000000008800001d05431e7e43ba75819c22c417f702e2cdccccccccccec3f00848f2bf03590"
    + "381488000200183083f63b8ab7d1c802e20000000000003e40018498480f752d8525a6e20000000000001440e200"
    + "0000000000f03fe20000000000000040e20000000000002440875922da2307645e672593099ccbb1e20000000000"
    + "004440e2000000000000444003e2666666666666ee3fe29a9999999999e93f016885cd01da230764766bba7501e2"
    + "00000000000044400001e20000000000003e40e0e0e0e0e0e0e0e20000000000002440d2780610"
)

// It had learned 40, and been cleaned to 30 twice.
pub const reports_format_worn = from_hex(
  "534b4632fe000000000000008800001d05431e7e43ba75819c22c417f702e2cdccccccccccec3f00848f2bf03590"
    + "381488000200183083f63b8ab7d1c802e20000000000003e40028498480f752d8525a6e20000000000001440e200"
    + "0000000000f03fe20000000000000040e20000000000002440875922da2307645e672593099ccbb1e20000000000"
    + "004440e20000000000003e4000e2666666666666ee3fe29a9999999999e93f006885cd01da230764766bba7501e2"
    + "00000000000044400002e20000000000003e4085cd01da230764766bba7501e200000000000044400001e2000000"
    + "0000003e40e0e0e0e0e0e0e2000000000000244003e3dc3a"
)

// It had seen 100 flows of 40, and one of 35.
pub const reports_format_one_low = from_hex(
  "534b4632c1000000000000008800001d05431e7e43ba75819c22c417f702e2cdccccccccccec3f00848f2bf03590"
    + "381488010200183083f63b8ab7d1c802e20000000000004440028498480f752d8525a6e20000000000001440e200"
    + "0000000000f03fe20000000000000040e20000000000002440875922da2307645e672593099ccbb1e20000000000"
    + "004440e200000000000044401863e2666666666666ee3fe29a9999999999e93f0068e0e0e0e0e0e0e0e0e2000000"
    + "0000002440a84cd3d9"
)

// It had learned 40, and seen five flows of 30, so its request was three samples ago.
pub const reports_format_in_window = from_hex(
  "534b4632c1000000000000008800001d05431e7e43ba75819c22c417f702e2cdccccccccccec3f01848f2bf03590"
    + "3814880202182d183083f63b8ab7d1c802e20000000000004440028498480f752d8525a6e20000000000001440e2"
    + "000000000000f03fe20000000000000040e20000000000002440875922da2307645e672593099ccbb1e200000000"
    + "00004440e2000000000000444005e2666666666666ee3fe29a9999999999e93f0068e0e0e0e0e0e0e0e0e2000000"
    + "0000002440a6ef7d3e"
)

// It had raised a request, and then seen 60 flows of 40.
pub const reports_format_past_window = from_hex(
  "534b4632c1000000000000008800001d05431e7e43ba75819c22c417f702e2cdccccccccccec3f01848f2bf03590"
    + "381488000200183083f63b8ab7d1c802e20000000000004440028498480f752d8525a6e20000000000001440e200"
    + "0000000000f03fe20000000000000040e20000000000002440875922da2307645e672593099ccbb1e20000000000"
    + "004440e20000000000004440183ee2666666666666ee3fe29a9999999999e93f0068e0e0e0e0e0e0e0e0e2000000"
    + "00000024405733c91a"
)

// It had seen 100 flows of 40, raised a request, seen 48 more and been cleaned.
pub const reports_format_just_cleaned = from_hex(
  "534b4632c1000000000000008800001d05431e7e43ba75819c22c417f702e2cdccccccccccec3f00848f2bf03590"
    + "381488000200183083f63b8ab7d1c802e20000000000000000008498480f752d8525a6e20000000000001440e200"
    + "0000000000f03fe20000000000000040e20000000000002440875922da2307645e672593099ccbb1e20000000000"
    + "004440e200000000000044401894e2666666666666ee3fe29a9999999999e93f0068e0e0e0e0e0e0e0e0e2000000"
    + "0000002440b1d87171"
)

// It had learned 40, been cleaned to 30, and seen flows of 20, 22 and 21. Its trip fraction was
// then adjusted to 0.8, and its window to 24.
pub const adjustments_format_adjusted = from_hex(
  "534b4632ea000000000000008800001d05431e7e43ba75819c22c417f703e29a9999999999e93f01858f2bf330f0"
    + "35a857148803e200000000000036400201181883f63b8ab7d1c802e20000000000003e40028498480f752d8525a6"
    + "e20000000000001440e2000000000000f03fe20000000000000040e20000000000002440875922da2307645e6725"
    + "93099ccbb1e20000000000004440e2000000000000444003e2666666666666ee3fe29a9999999999e93f016885cd"
    + "01da230764766bba7501e200000000000044400001e20000000000003e40e0e0e0e0e0e0e0e20000000000002440"
    + "aa4e04d9"
)

// It had learned 40, been cleaned, and seen 50 flows of 9.
pub const adjustments_format_no_baseline = from_hex(
  "534b4632d3000000000000008800001d05431e7e43ba75819c22c417f703e2cdccccccccccec3f00858f2bf330f0"
    + "35a857148800e20000000000000000021fffffffffffffff7f183083f63b8ab7d1c802e200000000000000000084"
    + "98480f752d8525a6e20000000000001440e2000000000000f03fe20000000000000040e200000000000024408759"
    + "22da2307645e672593099ccbb1e20000000000004440e2000000000000444000e2666666666666ee3fe29a999999"
    + "9999e93f0068e0e0e0e0e0e0e0e0e20000000000002440dec2eb86"
)

// Its settings were `with_greatests`. It had seen three flows of 9.
pub const greatests_format_nearly_overdue = from_hex(
  "534b4632dc000000000000008900001d05431e7e43bc67ba75819c22c417f703e2cdccccccccccec3f00858f2bf3"
    + "30f035a857148800e20000000000000000021fffffffffffffff7f18300383f63b8ab7d1c802e200000000000000"
    + "000086f21d98480f752d8525a6aac0e20000000000003440e20000000000001440e2000000000000f03fe2000000"
    + "0000000040e20000000000002440e20000000000005940875922da2307645e672593099ccbb1e0e000e266666666"
    + "6666ee3fe29a9999999999e93f0068e0e0e0e0e0e0e0e0e20000000000002440ce7e8300"
)
