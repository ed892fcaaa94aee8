# Calls tolls.stet from Python. test/wrapper.sh builds that, and runs this.
import stet_tolls as tolls
from stet_tolls import Problem, Road


def refusal(call, *args):
    try:
        call(*args)
    except Problem as problem:
        return problem
    raise AssertionError(f"{call.__name__}{args} wasn't refused")


assert tolls.count_winners(3) == 2
negative = refusal(tolls.count_winners, -1)
assert isinstance(negative, Problem.negative_cost) and negative.args == (1,)
assert str(negative) == "edge 1 has a negative cost"

top = 2**63 - 1
road = Road(0, 1, 0, 2)
steep_toll = Road(0, 1, 2**62, 0)

# Each reason, the numbers that go with it, and a call that's refused for it.
cases = [
    ("not_a_rate", (-1, 2), tolls.show_loss, [0], -1, 2),
    ("backward_interval", (), tolls.show_range, 2, 1),
    ("rate_out_of_range", (), tolls.show_loss, [0], 11, 1),
    ("no_such_node", (-top - 1,), tolls.count_swaps, 2, [], -top - 1),
    ("too_many_nodes", (top, 10_000_000), tolls.count_swaps, top, [], 0),
    ("no_such_edge", (6,), tolls.show_loss, [6], 1, 1),
    ("loose_edge", (1,), tolls.count_swaps, 2, [road, Road(0, 2, 0, 0)], 0),
    ("negative_cost", (2,), tolls.count_swaps, 2, [road, road, Road(0, 1, 0, -1)], 0),
    ("broken_route", (1,), tolls.show_loss, [0, 0], 1, 1),
    ("costs_too_large", (), tolls.count_swaps, 2, [steep_toll, steep_toll], 0),
    ("negative_allowance", (-5,), tolls.is_within, [road], -5),
    ("rate_too_large", (), tolls.is_within, [road, steep_toll], 2**62 + 1),
    ("too_few_travelers", (0,), tolls.count_travelers, 0, 10, 10),
    ("different_range", (), tolls.count_travelers, 1, 9, 9),
    ("survey_too_large", (), tolls.count_travelers, top, 10, 10),
    ("range_not_covered", (), tolls.count_travelers, 1, 10, 11),
]

for reason, numbers, call, *args in cases:
    problem = refusal(call, *args)
    assert (problem.name, problem.args) == (reason, numbers), f"{reason} arrived as {problem!r}"

# A reason that's added to the package needs a case too.
public = {name: member for name, member in vars(Problem).items() if not name.startswith("_")}
reasons = {name for name, member in public.items() if isinstance(member, (type, Problem))}
assert reasons == {case[0] for case in cases}, reasons
