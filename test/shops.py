"""Makes products and images as the services send them. Values are given by their numbers."""


def value(option, number):
    return f"{option}-{number}"


def only(**numbers):
    """The part of a rule that lists one value for each of these options."""
    return {option: [value(option, number)] for option, number in numbers.items()}


def view(name, shows, required=True):
    return {"name": name, "shows": list(shows), "required": required}


def product(name, sizes, rules, views):
    """`sizes` has each option's count of values, in the catalog's order."""
    options = [{"name": option, "values": [value(option, at) for at in range(size)]}
               for option, size in sizes.items()]
    return {"id": name, "revision": "A", "options": options, "rules": rules, "views": views}


def image(name, product_name, view_name, **numbers):
    options = {option: value(option, number) for option, number in numbers.items()}
    tags = {"product": product_name, "revision": "A", "view": view_name, "options": options}
    return {"id": name, "url": f"{name}.jpg", "tags": tags}
