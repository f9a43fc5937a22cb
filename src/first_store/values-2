Å|xkBt0Bt1Bt2Bt3Bt4Bt5Bt6Bt7Bt8Bt9Ct10A·K