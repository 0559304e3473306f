"""Steps and questions that the scripts share."""


def has_no_week(tab):
    return "Run the week" in tab.texts("button")


def give_up_the_week(tab):
    for label in ["Give up the week", "Give up"]:
        tab.click(label)
