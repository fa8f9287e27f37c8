"""Holds what the built program saves to the rules in NOTES.md. Everything is measured from the pictures."""
from . import body_rules, face_rules, report_rules, stop_rules, story_rules
from .film import animate, lines_in


def check(scene, limit, has_room=True):
    """Animates a scene, holds what's saved to the rules and returns its notes."""
    film = animate(scene, limit)
    check_film(film, has_room)
    return film.notes


def check_film(film, has_room=True):
    """A character that arrives has to get its shape back if it `has_room` at the end of its route."""
    assert len(film.frames) == film.notes["frames"]
    body_rules.check_uncrossed(film)
    body_rules.check_walls(film)
    body_rules.check_bulk(film)
    body_rules.check_thin_parts(film)
    body_rules.check_center(film)
    face_rules.check_face(film)
    report_rules.check_notes(film)
    report_rules.check_printed(film)
    report_rules.check_preview(film)
    stop_rules.check_stops(film)
    stop_rules.check_creeps(film)
    story_rules.check_stalls(film)
    story_rules.check_needed(film)
    story_rules.check_ending(film)

    is_stuck = film.notes["ending"] == "stuck"
    assert (len(lines_in(film.frames[-1], "stuck")) > 0) == is_stuck
    if is_stuck:
        story_rules.check_held(film)
    else:
        story_rules.check_arrival(film, has_room)
