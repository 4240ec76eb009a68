# The largest site and roster, with the longest names.
import json


def names(prefix, count):
    return [f"{prefix}{i:04}".ljust(32, "x") for i in range(count)]


kennels, passages, yards = names("k", 1800), names("p", 100), names("y", 100)
gates, dogs, handlers = names("g", 5000), names("d", 1000), names("h", 200)

# The passages and yards form one line. Every kennel opens on its start, by two or three doors.
line = passages + yards
joins = list(zip(line, line[1:]))
joins += [(kennels[i % len(kennels)], line[0]) for i in range(len(gates) - len(joins))]


def write_site():
    with open("site.json", "w") as file:
        json.dump({
            "kennels": [{"name": name, "capacity": 1} for name in kennels],
            "passages": [{"name": name, "capacity": 1000} for name in passages],
            "yards": [{"name": name, "capacity": 1000, "dogs_per_handler": 5} for name in yards],
            "gates": [{"name": name, "between": join} for name, join in zip(gates, joins)],
        }, file)
