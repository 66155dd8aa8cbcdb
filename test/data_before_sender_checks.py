#!/usr/bin/env python3
"""Starts the built server on invitations that were saved when they outlasted their senders' rights.

Lu, Di and Ed sent them as admins. Lu was then disabled, Di made a steward, and Ed made a member.
The server that saved them gave its links a hundred years, so that none is refused for its age.
"""
from served import Member, server_on_archive

CODES = {
    "Mo": "0664afec79834ddc7c0c8e5938382b6n",  # an admin, from Lu
    "Ned": "04229aa1dbaacaf0c9327247dac56b7n",  # an admin, from Di
    "Oz": "94bf216ccbde0e0d2471226bd08b0f9n",  # a steward, from Di
    "Pat": "9b2a69a0fe48ab89f5d19e5341b9a0dn",  # a member, from Di
    "Quin": "81211eadccfcfa36343e6ddc392e81en",  # a member, from Ed
    "Rex": "f177412e2a95d6fc762f2709d76025fn",  # an admin, from Ed
}
LAPSED = "This invitation has ended. Please ask to be invited again."
WITHDRAWN = "This link has been used or has expired."


def use_link(name):
    return Member().refusal("reset/set_password", code=CODES[name], password="a-password")


def try_links(admin, ids):
    record = admin.call("outcomes/membership")
    for name in ["Mo", "Ned", "Oz", "Quin", "Rex"]:
        assert use_link(name) == LAPSED, name
        refusal = Member().refusal("account/sign_in", email=f"{name}@example.com", password="a-password")
        assert refusal == "Those details don't match an account."
    assert admin.call("outcomes/membership") == record
    assert use_link("Pat") == ""


def try_restoring_senders(admin, ids):
    admin.call("people/set_disabled", id=ids["Lu"], is_disabled=False)
    admin.call("people/set_role", id=ids["Di"], role="admin")
    admin.call("people/set_role", id=ids["Ed"], role="steward")
    for name in CODES:
        assert use_link(name) == ("" if name == "Pat" else WITHDRAWN), name


def try_lowering_invitees(admin, ids):
    admin.call("people/set_role", id=ids["Ned"], role="member")
    assert use_link("Ned") == LAPSED


# Di can disable Ed, though she couldn't withdraw an admin's invitation herself.
def try_disabling_a_sender(admin, ids):
    Member().sign_in("di").call("people/set_disabled", id=ids["Ed"], is_disabled=True)
    invitees = [person["name"] for person in admin.call("people/list") if person["is_invited"]]
    assert sorted(invitees) == ["Mo", "Ned", "Oz", "Pat"]


for attempt in [try_links, try_restoring_senders, try_lowering_invitees, try_disabling_a_sender]:
    with server_on_archive("before_sender_and_name_checks"):
        admin = Member().sign_in("admin")
        attempt(admin, {person["name"]: person["id"] for person in admin.call("people/list")})
