"""A lead can't keep from being removed by sending a great many invitations."""
import concurrent.futures
import os
import tempfile

from built_server import EMAIL, running_server

ADDRESSES = [f"tutor{number}@example.com" for number in range(10_000)]

# Nothing listens on that port, so the mail stays in its queue.
os.environ |= {"SMTP": "127.0.0.1:1", "MAIL_FROM": "app@example.com", "SITE_URL": "https://app.example"}

with tempfile.TemporaryDirectory() as folder:
    with running_server(f"{folder}/data", "leaver@example.com") as leaver:
        leaver_id = leaver.call("people/list")[0]["id"]
        with concurrent.futures.ThreadPoolExecutor(8) as senders:
            list(senders.map(lambda to: leaver.call("people/invite", name="Ann", email=to, role="lead"), ADDRESSES))

    with running_server(f"{folder}/data") as lead:
        assert lead.timed("filers/list", chosen=None) == []
        withdrawn = lead.timed("people/set_disabled", id=leaver_id, is_disabled=True)
        assert sorted(withdrawn) == sorted(ADDRESSES)

    with running_server(f"{folder}/data") as lead:
        assert [person["email"] for person in lead.call("people/list")] == ["leaver@example.com", EMAIL]
