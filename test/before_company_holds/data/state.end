
515462822 33852 7 2 3503
