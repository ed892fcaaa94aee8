# Calls tolls.stet from Python. test/wrapper.sh builds that, and runs this.
import stet_tolls as tolls
from stet_tolls import Problem


def refusal(call, *args):
    try:
        call(*args)
    except Problem as problem:
        return problem
    raise AssertionError(f"{call.__name__}{args} wasn't refused")


assert tolls.count_winners(3) == 2
negative = refusal(tolls.count_winners, -1)
assert isinstance(negative, Problem.negative_cost) and negative.args == (1,)
assert str(negative) == "edge 1 has a negative cost"
