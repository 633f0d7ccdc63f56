# Checks one stack's files against the spec as a customer's inspector would: from the files alone,
# with loads as exact fractions. This isn't a test itself.
import csv
import glob
import html
import re
import xml.etree.ElementTree as xml
from collections import namedtuple
from fractions import Fraction

Box = namedtuple("Box", "step layer x y z size_x size_y size_z rotation support load")


def shared(a, b):
    along = min(a.x + a.size_x, b.x + b.size_x) - max(a.x, b.x)
    across = min(a.y + a.size_y, b.y + b.size_y) - max(a.y, b.y)
    return max(along, 0) * max(across, 0)


def deck_of(customer):
    size = (customer.pallet_length_mm, customer.pallet_width_mm, customer.pallet_height_mm)
    return Box(0, 0, 0, 0, -customer.pallet_height_mm, *size, 0, 0, 0)


def outline(layer):
    return [(box.x, box.y, box.size_x, box.size_y) for box in layer]


def counted(number, noun):
    return f"{number:,} {noun}" + "s" * (number != 1)


def kilograms(value):
    whole, grams = divmod(int(1000 * Fraction(value)), 1000)
    return f"{whole}.{grams:03}".rstrip("0").rstrip(".") + " kg"


def could_tip(box, holders):
    """Whether all that holds it is on one side of some line through its middle."""
    middle_x, middle_y = 2 * box.x + box.size_x, 2 * box.y + box.size_y
    corners = {
        (2 * x - middle_x, 2 * y - middle_y)
        for other in holders
        for x in (max(box.x, other.x), min(box.x + box.size_x, other.x + other.size_x))
        for y in (max(box.y, other.y), min(box.y + box.size_y, other.y + other.size_y))
    } - {(0, 0)}
    return any(all(x * other_y >= y * other_x for other_x, other_y in corners) for x, y in corners)


def check_placements(boxes, carton, customer):
    deck = deck_of(customer)
    sides = {0: (carton.length_mm, carton.width_mm), 90: (carton.width_mm, carton.length_mm)}
    weight, overhang = Fraction(carton.weight_kg), customer.overhang_mm
    assert [box.step for box in boxes] == list(range(1, len(boxes) + 1))
    assert not customer.max_cargo_kg or len(boxes) * weight <= Fraction(customer.max_cargo_kg)

    loads = {box.step: Fraction(0) for box in boxes}
    for box in reversed(boxes):
        assert (box.size_x, box.size_y) == sides[box.rotation] and box.size_z == carton.height_mm
        assert box.z == (box.layer - 1) * carton.height_mm
        assert -overhang <= box.x and box.x + box.size_x <= deck.size_x + overhang
        assert -overhang <= box.y and box.y + box.size_y <= deck.size_y + overhang
        assert customer.pallet_height_mm + box.z + box.size_z <= customer.max_height_mm

        # Whatever is already in this carton's way down must be wholly beneath it.
        under = [other for other in boxes[: box.step - 1] if shared(box, other) > 0]
        assert all(other.z + other.size_z <= box.z for other in under)

        touching = [other for other in under if other.z + other.size_z == box.z]
        holders = [deck] if box.z == 0 else touching
        assert not could_tip(box, holders)
        support = sum(shared(box, other) for other in holders)
        assert box.support == 100 * support // (box.size_x * box.size_y)
        assert box.support >= customer.min_support_percent

        load = loads[box.step]
        assert load <= box.load <= Fraction(carton.max_load_kg)
        assert box.load - load <= Fraction(1, 1000) + weight / 100
        for other in touching:
            loads[other.step] += (weight + load) * shared(box, other) / support


def check_diagram(text, layers, level, title, customer):
    svg = xml.fromstring(text)
    boxes, beneath = layers[level], layers[level - 1] if level else []
    steps = f"steps {boxes[0].step} to {boxes[-1].step}" if boxes[1:] else f"step {boxes[0].step}"
    heading = f"Layer {level + 1} of {len(layers)}: {counted(len(boxes), 'carton')}, {steps}"
    assert [line.text for line in svg.findall("{*}text")] == [heading, title]

    groups = {group.get("class"): list(group) for group in svg}
    left, top, width, height = (float(groups["deck"][0].get(k)) for k in ("x", "y", "width", "height"))
    scale = width / customer.pallet_length_mm

    def frame(box):
        x, y = left + box.x * scale, top + height - (box.y + box.size_y) * scale
        return dict(x=x, y=y, width=box.size_x * scale, height=box.size_y * scale)

    for name, drawn in dict(deck=[deck_of(customer)], beneath=beneath, seams=beneath, cartons=boxes).items():
        assert len(groups[name]) == len(drawn)
        for rect, box in zip(groups[name], drawn):
            assert all(abs(float(rect.get(k)) - value) < 0.3 for k, value in frame(box).items())

    colors = legend_colors(text)
    assert len(groups["steps"]) == len(boxes)
    for rect, label, box in zip(groups["cartons"], groups["steps"], boxes):
        wanted = frame(box)
        assert rect.get("fill") == colors[box.rotation]
        assert label.text == str(box.step)
        assert wanted["x"] < float(label.get("x")) < wanted["x"] + wanted["width"]
        assert wanted["y"] < float(label.get("y")) < wanted["y"] + wanted["height"]


def legend_colors(diagram):
    """The color that a diagram's legend gives to each rotation."""
    keys = {0: r"\d+ mm side in front", 90: "turned 90°"}
    colors = {turn: re.search(rf"fill='(#\w+)'[^>]*>\s*<text[^>]*>{key}", diagram)[1] for turn, key in keys.items()}
    assert colors[0] != colors[90]
    return colors


def check_picture(text, boxes, colors, customer):
    """The finished pallet has the top, front and right of the deck, and then of each carton."""
    faces = []
    for box in [deck_of(customer)] + boxes:
        xs, ys, zs = (box.x, box.x + box.size_x), (box.y, box.y + box.size_y), (box.z, box.z + box.size_z)
        around = [(0, 0), (1, 0), (1, 1), (0, 1)]
        faces.append([(xs[i], ys[j], zs[1]) for i, j in around])
        faces.append([(xs[i], ys[0], zs[j]) for i, j in around])
        faces.append([(xs[1], ys[i], zs[j]) for i, j in around])
    wanted = [((x + y) * 3**0.5 / 2, (x - y) / 2 - z) for face in faces for x, y, z in face]

    svg = xml.fromstring(text)
    polygons = svg.findall(".//{*}polygon")
    drawn = [tuple(map(float, point.split(","))) for shape in polygons for point in shape.get("points").split()]
    assert len(polygons) == len(faces) and len(drawn) == len(wanted)
    assert [shape.get("fill") for shape in polygons[3::3]] == [colors[box.rotation] for box in boxes]

    # It may be at any scale and in any place, so long as all of it is on the page.
    def normalized(points):
        left, top = min(x for x, _ in points), min(y for _, y in points)
        size = max(max(x - left, y - top) for x, y in points)
        return [value / size for x, y in points for value in (x - left, y - top)]

    assert all(abs(a - b) < 0.0006 for a, b in zip(normalized(drawn), normalized(wanted)))
    _, _, width, height = map(float, svg.get("viewBox").split())
    assert all(0 <= x <= width and 0 <= y <= height for x, y in drawn)

    # A carton hides those that were painted before it, so none of them may be in front of it.
    for at, box in enumerate(boxes):
        for placed in boxes[:at]:
            assert placed.z < box.z or placed.x + placed.size_x <= box.x or placed.y >= box.y + box.size_y


def count_towers(layers):
    """Groups of cartons that are joined by ties, and are at least two layers high."""
    tied = {box: [] for layer in layers for box in layer}
    for below, layer in zip(layers, layers[1:]):
        for box in layer:
            for other in below:
                if shared(box, other) >= Fraction(min(box.size_x, box.size_y) ** 2, 10):
                    tied[box].append(other)
                    tied[other].append(box)

    towers = 0
    while tied:
        waiting, heights = [next(iter(tied))], set()
        while waiting:
            box = waiting.pop()
            heights.add(box.layer)
            waiting += tied.pop(box, [])
        towers += len(heights) >= 2
    return towers


def check_table(row, boxes, layers, carton, customer):
    assert int(row["cartons_per_pallet"]) == len(boxes) and int(row["layers"]) == len(layers)
    assert int(row["height_mm"]) == customer.pallet_height_mm + boxes[-1].z + carton.height_mm
    assert Fraction(row["cargo_kg"]) == len(boxes) * Fraction(carton.weight_kg)

    complete, even, odd, top = re.fullmatch(r"(\d+) x (\d+)(?:/(\d+))?(?: \+ (\d+))?", row["cartons_per_layer"]).groups()
    sizes = [(even, odd or even)[level % 2] for level in range(int(complete))] + ([top] if top else [])
    assert list(map(int, sizes)) == [len(layer) for layer in layers] and odd != even

    # Two patterns take turns, and a partial layer has only some of its pattern's places.
    for level in range(2, len(layers)):
        places, pattern = set(outline(layers[level])), set(outline(layers[level - 2]))
        assert places < pattern if level == int(complete) else places == pattern

    crossing = 0
    for below, layer in zip(layers, layers[1:]):
        for box in layer:
            contacts = [shared(box, other) for other in below]
            crossing += 10 * (sum(contacts) - max(contacts)) >= box.size_x * box.size_y
    upper = len(boxes) - len(layers[0])
    assert int(row["crossing_percent"]) == (100 * crossing // upper if upper else 0)
    crossed = "partly interlocked" if count_towers(layers) >= 2 else "interlocked"
    seams = crossed if 2 * crossing >= upper else "not interlocked"
    assert row["seams"] == (seams if upper else "single layer")


def check_sheet(sheet, title, row, boxes, layers, carton, customer):
    assert html.unescape(re.search("<h1>(.*)</h1>", sheet)[1]) == title
    assert f"<p class='total'>{counted(len(boxes), 'carton')} in {counted(boxes[-1].layer, 'layer')}</p>" in sheet

    length, width = customer.pallet_length_mm, customer.pallet_width_mm
    height = customer.pallet_height_mm + max(box.z + box.size_z for box in boxes)
    overhang = max(max(0, -box.x, -box.y, box.x + box.size_x - length, box.y + box.size_y - width) for box in boxes)
    cargo_limit = f" of {kilograms(customer.max_cargo_kg)} allowed" if customer.max_cargo_kg else ""
    assert dict(re.findall("<th>(.*)</th><td>(.*)</td>", sheet)) == {
        "Carton": f"{carton.length_mm} × {carton.width_mm} × {carton.height_mm} mm, {kilograms(carton.weight_kg)}",
        "Pallet": f"{length} × {width} mm",
        "Pattern": f"{row['pattern']}, {row['seams']}",
        "Height with pallet": f"{height} mm of {customer.max_height_mm} mm allowed",
        "Weight of cartons": kilograms(len(boxes) * Fraction(carton.weight_kg)) + cargo_limit,
        "Overhang": f"{overhang} mm of {customer.overhang_mm} mm allowed",
        "Least support": f"{min(box.support for box in boxes)}%, with {customer.min_support_percent}% required",
        "Heaviest load": f"{kilograms(max(box.load for box in boxes))} of {kilograms(carton.max_load_kg)} rated",
        "Limited by": row["limited_by"],
    }

    assert ("t interlock, so" in sheet) == (row["seams"] == "not interlocked")
    warning = f"This stack stands as {count_towers(layers)} separate towers, so it needs wrapping or strapping."
    is_in_pieces = row["seams"] == "partly interlocked"
    assert re.findall("<p class='warning'>(.*tower.*)</p>", sheet) == ([warning] if is_in_pieces else [])
    if boxes[-1].layer > 1:  # The files don't show the rest of a lone layer's pattern.
        assert ("top layer is partial" in sheet) == ("+" in row["cartons_per_layer"])


def crushes(layers, carton):
    """Whether a carton is overloaded. Shares are rounded up to a square millimeter's weight."""
    area = carton.length_mm * carton.width_mm
    limit = area * Fraction(carton.max_load_kg) / Fraction(carton.weight_kg)
    above, loads = [], []
    for layer in reversed(layers):
        carried = [0] * len(layer)
        for top, load in zip(above, loads):
            contacts = [shared(top, box) for box in layer]
            support = sum(contacts)
            carried = [total - (area + load) * -contact // support for total, contact in zip(carried, contacts)]
        if max(carried) > limit:
            return True
        above, loads = layer, carried
    return False


def check_limit(row, boxes, layers, carton, customer, max_cartons):
    """The limit that's named has to stop one more carton from going on."""
    limit, weight = row["limited_by"], Fraction(carton.weight_kg)
    is_partial = "+" in row["cartons_per_layer"]
    complete, top = (layers[:-1], layers[-1]) if is_partial else (layers, [])
    has_headroom = customer.pallet_height_mm + (len(complete) + 1) * carton.height_mm <= customer.max_height_mm
    is_at_weight = customer.max_cargo_kg != "" and (len(boxes) + 1) * weight > Fraction(customer.max_cargo_kg)
    assert (limit == "requested count") == (len(boxes) == max_cartons)
    if limit == "height":
        assert not has_headroom
    elif limit == "weight":
        assert is_at_weight
    elif limit != "requested count":
        assert limit in ("carton strength", "support") and has_headroom and not is_at_weight
        if limit == "carton strength":
            assert max(box.load for box in boxes) + weight > Fraction(carton.max_load_kg)

        # The files show the top layer's other places only if its pattern is used lower down.
        if len(complete) >= 2:
            needed = customer.min_support_percent * carton.length_mm * carton.width_mm
            free = [box for box in complete[-2] if outline([box])[0] not in outline(top)]
            supported = [box for box in free if 100 * sum(shared(box, other) for other in complete[-1]) >= needed]
            assert free and (limit == "carton strength") == bool(supported)
            assert all(crushes(complete + [top + [box]], carton) for box in supported)


def misfit(carton, customer):
    """Why not even one carton can go on, if it can't. It's best supported in the middle."""
    if customer.pallet_height_mm + carton.height_mm > customer.max_height_mm:
        return "too tall"
    if customer.max_cargo_kg and Fraction(carton.weight_kg) > Fraction(customer.max_cargo_kg):
        return "too heavy"
    length, width = customer.pallet_length_mm, customer.pallet_width_mm
    for x, y in [(carton.length_mm, carton.width_mm), (carton.width_mm, carton.length_mm)]:
        is_within = max(x - length, y - width) <= 2 * customer.overhang_mm
        if is_within and 100 * min(x, length) * min(y, width) >= customer.min_support_percent * x * y:
            return None
    return "too large for the pallet"


def check_row(row, carton, customer, max_cartons):
    folder = "out/" + row["folder"]
    with open(folder + "/placements.csv") as file:
        lines = list(csv.reader(file))[1:]
    boxes = [Box(*map(int, cells[:-1]), Fraction(cells[-1])) for cells in lines]
    layers = [[box for box in boxes if box.layer == number] for number in range(1, boxes[-1].layer + 1)]
    assert sum(layers, []) == boxes
    check_placements(boxes, carton, customer)
    check_table(row, boxes, layers, carton, customer)
    check_limit(row, boxes, layers, carton, customer, max_cartons)

    title = f"{carton.name} for {customer.name}"
    diagrams = [open(path, encoding="utf-8").read() for path in sorted(glob.glob(folder + "/*.svg"))]
    assert len(diagrams) == len(layers)
    for level, text in enumerate(diagrams):
        check_diagram(text, layers, level, title, customer)

    sheet = open(folder + "/sheet.html", encoding="utf-8").read()
    check_sheet(sheet, title, row, boxes, layers, carton, customer)
    assert re.findall("<figure>(.*?)</figure>", sheet, re.S) == diagrams
    picture = re.search("<section class='overview'>\n(<svg.*?</svg>)", sheet, re.S)[1]
    check_picture(picture, boxes, legend_colors(diagrams[0]), customer)
