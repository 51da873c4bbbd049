# Writes a tracker's CSV for the scripts here. A place is a complex number: the meters east and
# north of where the equator meets the prime meridian.
import datetime

HEADER = "time,lat,lon\n"
START = datetime.datetime(2027, 1, 7)


def degrees(place):
    return f"{place.imag / 110_574.3:.7f},{place.real / 111_319.5:.7f}"


# The lines of a log with a fix every second, starting with its header.
def log_lines(places):
    yield HEADER
    for second, place in enumerate(places):
        time = (START + datetime.timedelta(seconds=second)).isoformat()
        yield f"{time}Z,{degrees(place)}\n"


def write_log(path, places):
    with open(path, "w") as log:
        log.writelines(log_lines(places))
