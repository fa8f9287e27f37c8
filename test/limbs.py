#!/usr/bin/env python3
"""Holds characters with ears, limbs and slots to the rules."""
from support.generated import gate
from support.rules import check
from support.scenes import ball_scene, funnel, shape_through, slit

RABBIT = (
    "M60 180C50 140 50 80 65 75C80 80 82 130 85 158Q100 152 115 158C118 130 120 80 135 75"
    "C150 80 150 140 140 180C165 230 135 255 100 255C65 255 35 230 60 180Z"
)
CHILD = (
    "M100 130C130 130 132 160 122 172L175 185L172 200L135 195Q145 225 135 245L140 290H118L108 255"
    "H92L82 290H60L65 245Q55 225 65 195L28 200L25 185L78 172C68 160 70 130 100 130Z"
)
COIL = (
    "M100.000 208.000L94.122 208.090L88.587 203.708L86.685 195.674L90.595 187.056L100.000 182.000"
    "L111.756 183.820L120.923 193.202L122.825 207.416L115.282 221.034L100.000 228.000L82.366 224.271"
    "L69.566 209.889L67.664 189.493L78.840 170.875L100.000 162.000L123.511 167.639L139.944 187.021"
    "L141.846 213.597L127.038 237.215L100.000 248.000L70.611 240.451L60.031 255.013L100.000 266.000"
    "L137.618 251.777L158.966 219.159L157.063 181.459L134.092 153.077L100.000 144.000L68.260 156.313"
    "L50.545 183.931L52.447 215.451L71.786 238.833L100.000 246.000L125.863 235.597L139.944 212.979"
    "L138.042 187.639L122.336 169.257L100.000 164.000L80.015 172.493L69.566 190.111L71.468 209.271"
    "L83.542 222.652L100.000 226.000Z"
)
SMILE = {"path": "M88 185v8M112 185v8M85 212q15 12 30 0", "stroke": "black", "stroke_width": 4}


def scene(body, walls, route="M100 200L520 200"):
    return ball_scene(
        body={"path": body, "fill": "orange", "stroke": "black"},
        features=[SMILE],
        walls=[{**wall, "fill": "gray", "stroke": "black"} for wall in walls],
        route=route,
    )


# These three may end either way.
check(scene(RABBIT, funnel(320)), 100)
check(scene(CHILD, funnel(345)), 60)
check(scene(RABBIT, slit(55)), 60)

# A hairline slot doesn't hinder a character with no rock. Nor do the sides of one that's as narrow as
# is allowed meet when they're rounded for the picture.
for body in ["M50 150H99.8V200H100.2V150H150V250H50Z", "M50 150H99.996V200H100.004V150H150V250H50Z"]:
    notes = check(scene(body, [], "M100 200H400"), 100)
    assert notes["ending"] == "arrived" and notes["breaths"] == []

# The gap pulls this one's hands apart, and its springs alone would leave one on top of the other.
clasped = "M50 250V150H150V199H135V184H140V170H118V184H123V199L75 180V220L124 200V183H119V171H139V183H134V200H150V250Z"
assert check(scene(clasped, funnel(340)), 60)["ending"] == "arrived"

# A whisker slips off the square edge of a slit, and keeps its bobble.
whiskered = scene("M55 245V155H98.5L120 80L101.5 155H145V245Z", slit(84))
whiskered["features"].append({"ellipse": [120, 80, 10, 10], "fill": "red"})
assert check(whiskered, 60)["ending"] == "arrived"

# This one looks stuck in a slit for a while, and then a last heave frees it.
starfish = {
    **scene("", map(shape_through, gate(0, 39)), "M0 0H200H520"),
    "body": {
        "path": "M12 25 39 73 9 82-12 25-20 19-43 31-52 13-28-3-25-13-23-41-6-47-5-27 5-28 34-48 49-32"
        " 25-14 28-4 58-6 56 16 20 19Z"
    },
    "features": [],
    "mouth": [0, 0],
}
assert check(starfish, 85)["ending"] == "arrived"

# This one is still wriggling out of a tangle two and a half seconds after it arrives, in frame 209.
coil = scene(COIL, funnel(348), "M100 200L450 200")
notes = check({**coil, "width": 900, "features": [], "mouth": [100, 200]}, 40)
assert notes["ending"] == "arrived" and notes["in_shape"] and notes["frames"] > 210
