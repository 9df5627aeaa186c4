#!/usr/bin/env python3
"""Runs the largest auction through the built server: 200 buyers who answer at once, for the most
tons there can be. Every buyer's tons are compared with sums that are worked out here. It's then
run again and stopped a round short, then with the longest schedules bidding for everyone, and then
with half of the buyers saying that they'd rather not have the remainder."""
import csv, http.client, io, json, os, re, subprocess, time
from concurrent.futures import ThreadPoolExecutor

PORT, PASSWORD = int(os.environ["PORT"]), "a-long-password"
BUYERS, SUPPLY, ROUNDS = 200, 10_000_000, 20


class Client:
    cookie = ""

    def request(self, method, path, body=None):
        connection = http.client.HTTPConnection("127.0.0.1", PORT, timeout=60)
        connection.request(method, path, body, {"content-type": "application/json", "cookie": self.cookie})
        reply = connection.getresponse()
        for cookie in reply.headers.get_all("set-cookie", []):
            self.cookie += cookie.split(";")[0] + "; "
        return reply.status, reply.read().decode("utf-8-sig")

    def call(self, export, expected_status=200, **arguments):
        status, text = self.request("POST", f"/_calls/{export}", json.dumps(arguments))
        assert status == expected_status, (export, status, text)
        return json.loads(text)


def wait_for_log(pattern):
    for _ in range(1500):
        with open("server.log") as log:
            if found := re.search(pattern, log.read(), re.S):
                return found
        time.sleep(0.02)
    raise TimeoutError(pattern)


def join(number):
    buyer = Client()
    form = {"name": f"Buyer {number}", "email": f"buyer{number}@example.com", "password": PASSWORD}
    buyer.call("account/join", **form, code=None)
    code = wait_for_log(rf'to "{form["email"]}": "Your code to join".*?mail: +([a-z0-9-]{{14}})\n')[1]
    buyer.call("account/join", **form, code=code)
    return buyer


def start_auction(office, buyers, opening_price=9_000, steps=None):
    """Admits all the buyers but the last, for whom there's no room."""
    terms = {"title": "Everything", "supply": SUPPLY, "opening_price": opening_price}
    id = office.call("auctions/add", terms=terms)
    for buyer in buyers:
        buyer.call("entries/enter", id=id)
    if steps:
        leave_schedules(office, buyers, id, terms, steps)
    for applicant in office.call("rooms/one", id=id)["part"]["admitting"]:
        status = 400 if applicant["name"] == f"Buyer {BUYERS}" else 200
        office.call("entries/admit", status, id=id, buyer_id=applicant["id"], seen=applicant["admission"])

    room = office.call("rooms/one", id=id)
    admitted = [[it["id"], None] for it in room["part"]["admitting"] if it["admission"] != "waiting"]
    office.call("rounds/start", id=id, minutes=60, seen={"terms": room["terms"], "admitted": admitted})
    return id


def leave_schedules(office, buyers, id, terms, steps):
    """Everyone saves one, has it put on hold by new terms, and saves it again."""
    new_terms = terms | {"description": "Washed."}
    save_all(buyers, id, terms, steps)
    office.call("auctions/update", id=id, change={"was": terms, "now": new_terms})
    assert all(buyer.call("rooms/one", id=id)["schedule"]["is_on_hold"] for buyer in buyers)
    save_all(buyers, id, new_terms, steps)


def save_all(buyers, id, terms, steps):
    with ThreadPoolExecutor(16) as pool:
        list(pool.map(lambda buyer: buyer.call("schedules/save", id=id, seen=terms, steps=steps), buyers))


def check_schedules(office, buyers):
    steps = [{"tons": 70_000 - 1_100 * i, "price": 10 + i} for i in range(20)]
    id = start_auction(office, buyers, 10, steps)
    for round in range(1, 21):
        if round > 1:
            office.call("rounds/open", id=id, round=round, price=9 + round, minutes=60)
        bidders = office.call("rooms/one", id=id)["part"]["running"]["bidders"]
        assert [it["response"] for it in bidders] == ["answered"] * BUYERS
        office.call("rounds/close", id=id, round=round)

    assert office.call("rooms/one", id=id)["phase"] == "finished"
    lots = [("Secured", "10200", "28.00"), ("Remainder", "900", "28.00"), ("Secured", "38900", "29.00")]
    found = [(it["Buyer"], it["Won as"], it["Tons"], it["Price a ton (USD)"]) for it in sales(office, id)]
    assert found == [(f"Buyer {n}", *lot) for n in range(BUYERS) for lot in lots], found


def check_ticks(office, buyers):
    """Everyone ticks the box, and the even buyers clear it. Their cuts can't cover the remainder."""
    id = start_auction(office, buyers)
    cuts = [60_000 + 7 * n for n in range(BUYERS)]

    def bid(n, round):
        buyers[n].call("rounds/answer", id=id, round=round, tons=cuts[n] if round == 1 else 0)
        buyers[n].call("rounds/set_avoids_remainder", id=id, avoids_remainder=round == 1 or n % 2 == 1)

    for round in (1, 2):
        if round > 1:
            office.call("rounds/open", id=id, round=round, price=10_000, minutes=60)
        with ThreadPoolExecutor(16) as pool:
            list(pool.map(bid, range(BUYERS), [round] * BUYERS))
        office.call("rounds/close", id=id, round=round)

    rows = sales(office, id)
    assert [(it["Buyer"], it["Won as"], it["Price a ton (USD)"]) for it in rows] == [
        (f"Buyer {n}", "Remainder", "9000.00") for n in range(BUYERS)
    ]
    shares = [int(it["Tons"]) for it in rows]
    assert sum(shares) == SUPPLY and shares[::2] == cuts[::2]
    for share, cut in zip(shares[1::2], cuts[1::2]):
        assert abs(share - (SUPPLY - sum(cuts[::2])) * cut / sum(cuts[1::2])) < 1, (share, cut)


def asked(number, round):
    """Buyer 0 holds out for everything until the last round, while the rest cut back."""
    if number == 0:
        return SUPPLY if round < ROUNDS else SUPPLY - 400_000
    return (50_000 + number) * (ROUNDS - round) // (ROUNDS - 1)


def play(office, buyers, id, last_round):
    for round in range(1, last_round + 1):
        if round > 1:
            office.call("rounds/open", id=id, round=round, price=8_999 + round, minutes=60)
        answer = lambda n: buyers[n].call("rounds/answer", id=id, round=round, tons=asked(n, round))
        with ThreadPoolExecutor(16) as pool:
            list(pool.map(answer, range(BUYERS)))
        office.call("rounds/close", id=id, round=round)


def sales(office, id):
    return list(csv.DictReader(io.StringIO(office.request("GET", f"/auctions/{id}/sales.csv")[1])))


def check_secured(rows, last_round):
    """Returns how many tons were secured."""
    expected, secured = [], 0
    for round in range(1, last_round + 1):
        left_by_rivals = SUPPLY - sum(asked(n, round) for n in range(1, BUYERS))
        if (more := min(asked(0, round), left_by_rivals) - secured) > 0:
            expected.append(("Buyer 0", more, f"{8_999 + round}.00"))
            secured += more
    found = [(it["Buyer"], int(it["Tons"]), it["Price a ton (USD)"]) for it in rows if it["Won as"] == "Secured"]
    assert found == expected, found
    return secured


def check_stop(office, id, last_round):
    office.call("rounds/stop", id=id, round=last_round)
    rows = sales(office, id)
    assert sum(int(row["Tons"]) for row in rows) == check_secured(rows, last_round) < SUPPLY
    assert office.call("rooms/one", id=id)["phase"] == "finished"


def check_sales(office, id):
    rows = sales(office, id)
    assert sum(int(row["Tons"]) for row in rows) == SUPPLY
    secured = check_secured(rows, ROUNDS)

    cuts = {f"Buyer {n}": asked(n, ROUNDS - 1) - asked(n, ROUNDS) for n in range(BUYERS)}
    shares = {it["Buyer"]: int(it["Tons"]) for it in rows if it["Won as"] == "Remainder"}
    for name, cut in cuts.items():
        assert abs(shares[name] - (SUPPLY - secured) * cut / sum(cuts.values())) < 1, name


def main():
    settings = {"ADMIN_EMAIL": "admin@example.com", "ADMIN_PASSWORD": PASSWORD, "SMTP": "log"}
    with open("server.log", "w") as log:
        server = subprocess.Popen([os.environ["PROGRAM"]], env=os.environ | settings, stdout=log, stderr=log)
    try:
        wait_for_log("ready")
        office = Client()
        office.call("account/sign_in", email=settings["ADMIN_EMAIL"], password=PASSWORD)
        buyers = [join(number) for number in range(BUYERS + 1)]
        id = start_auction(office, buyers)
        play(office, buyers, id, ROUNDS)
        check_sales(office, id)

        id = start_auction(office, buyers)
        play(office, buyers, id, ROUNDS - 1)
        check_stop(office, id, ROUNDS - 1)

        check_schedules(office, buyers)
        check_ticks(office, buyers)
    finally:
        server.terminate()
        server.wait()


main()
