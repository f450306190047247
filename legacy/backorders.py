"""The distributor's back-order book for one medicine."""

# Fractions of a carton are kept as whole numbers of millionths.
MILLIONTHS = 1000000

# When stock is short, a back order counts for at most this many rounds of usual demand.
MAX_ROUNDS_COUNTED = 4


class BackOrderBook:
    def __init__(self):
        self.usual_demand = {}
        self.back_orders = {}
        self.fractions_owed = {}

    def add_pharmacy(self, name, usual):
        if name in self.usual_demand:
            raise ValueError("%s is already in the book" % name)
        self.usual_demand[name] = usual
        self.back_orders[name] = 0
        self.fractions_owed[name] = 0

    def pharmacies(self):
        return list(self.usual_demand)

    def place_order(self, name, cartons):
        self.back_orders[name] += cartons

    def reduce_order(self, name, cartons):
        if cartons > self.back_orders[name]:
            raise ValueError("%s has only %d on order" % (name, self.back_orders[name]))
        self.back_orders[name] -= cartons

    def add_fraction(self, name, millionths):
        self.fractions_owed[name] += millionths

    def ration(self, cartons):
        """Divides a delivery, takes the shares off the back orders, and returns them by name."""
        if cartons >= sum(self.back_orders.values()):
            shares = dict(self.back_orders)
        else:
            shares = self._divide(cartons)
        for name, share in shares.items():
            self.reduce_order(name, share)
        return shares

    def _divide(self, cartons):
        counted = {
            name: min(on_order, MAX_ROUNDS_COUNTED * self.usual_demand[name])
            for name, on_order in self.back_orders.items()
        }
        total = sum(counted.values())

        if total > cartons:
            shares = {name: count * cartons // total for name, count in counted.items()}
        else:
            shares = dict(counted)

        # What's left after rounding down goes on the biggest order's pallet.
        loose = cartons - sum(shares.values())
        for name in sorted(self.back_orders, key=self.back_orders.get, reverse=True):
            added = min(loose, self.back_orders[name] - shares[name])
            shares[name] += added
            loose -= added

        # The fractions are printed on each pharmacy's statement, but they never earn it a carton.
        if total > cartons:
            for name, share in shares.items():
                exact = counted[name] * cartons * MILLIONTHS // total
                self.add_fraction(name, exact - share * MILLIONTHS)
        return shares
