#!/usr/bin/env python3
"""Holds generated characters, faces and caves to the rules."""
from support.generated import check_variety, scene_for, seeds
from support.rules import check

check_variety([check(*scene_for(seed)) for seed in seeds(range(10))])
