import ./examples { leans_of }

expect sway_of(leans_of("LRLRL")).text() == "1 inch to the left"
expect sway_of(leans_of("RRLRR")).text() == "3 inches to the right"
expect sway_of(leans_of("LLLLL")).text() == "5 inches to the left"

expect count_bends(leans_of("LRLRL")) == 4
expect count_bends(leans_of("LLRRR")) == 1
expect count_bends(leans_of("RRRRR")) == 0
