"""Answers the port in book.stet with the older module."""
from backorders import BackOrderBook
from stet import Account


class Book:
    def __init__(self):
        self.book = BackOrderBook()

    @staticmethod
    def open():
        return Book()

    def add_pharmacy(self, name, usual):
        self.book.add_pharmacy(name, usual)

    def order(self, name, cartons):
        self.book.place_order(name, cartons)

    def reduce_order(self, name, cartons):
        self.book.reduce_order(name, cartons)

    def add_rounding_debt(self, name, millionths):
        self.book.add_fraction(name, millionths)

    def account(self, name):
        book = self.book
        return Account(
            usual=book.usual_demand[name],
            on_order=book.back_orders[name],
            rounding_debt=book.fractions_owed[name],
        )

    def accounts(self):
        return [self.account(name) for name in self.book.pharmacies()]

    def ration(self, cartons):
        shares = self.book.ration(cartons)
        return [shares[name] for name in self.book.pharmacies()]
